<!doctype html>
<html lang="en">
<head>
  <meta charset="utf-8">
  <meta name="viewport" content="width=device-width, initial-scale=1">
  <title>Keeper of the Long Broods</title>
  <meta name="description" content="Look after a forest of cicadas across a thousand years.">
  %SCRIPTS%
  %STYLES%
</head>
<body></body>
</html>
