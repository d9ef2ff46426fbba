<svg xmlns="http://www.w3.org/2000/svg" viewBox="0 0 32 32">
  <rect width="32" height="32" rx="6" fill="#f3ead4"/>
  <rect x="2" y="2" width="13" height="13" rx="4" fill="#ebb422"/>
  <rect x="17" y="2" width="13" height="13" rx="4" fill="#b02f2c"/>
  <rect x="2" y="17" width="13" height="13" rx="4" fill="#27528f"/>
  <rect x="17" y="17" width="13" height="13" rx="4" fill="#35764a"/>
</svg>
