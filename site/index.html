<!doctype html>
<html lang="en">
<head>
  <meta charset="utf-8">
  <meta name="viewport" content="width=device-width, initial-scale=1">
  <title>The Speck That Moved</title>
  <meta name="description" content="Flip between star plates from different nights, and find the one speck that is a wandering planet.">
  <meta name="color-scheme" content="dark">
  <link rel="icon" href="icon.svg">
  %SCRIPTS%
  %STYLES%
</head>
<body></body>
</html>
