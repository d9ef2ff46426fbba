<!doctype html>
<html lang="en">
<head>
  <meta charset="utf-8">
  <meta name="viewport" content="width=device-width, initial-scale=1">
  <title>Wax Before the Dye</title>
  <meta name="description" content="A batik game for two. Wax and scrape one cloth between dye baths, and see whose colors are left when it's boiled clean.">
  <link rel="icon" href="/icon.svg">
  %SCRIPTS%
  %STYLES%
</head>
<body></body>
</html>
