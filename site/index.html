<!doctype html>
<html lang="en">
<head>
  <meta charset="utf-8">
  <meta name="viewport" content="width=device-width, initial-scale=1">
  <meta name="description" content="Sketch a year of electricity use, miss some meter visits, and see how estimates turn into one startling bill.">
  <title>The Catch-Up Bill</title>
  %SCRIPTS%
  %STYLES%
</head>
<body></body>
</html>
