<!doctype html>
<html lang="en">
<head>
  <meta charset="utf-8">
  <meta name="viewport" content="width=device-width, initial-scale=1">
  <title>Measuring a Road Race</title>
  <meta name="description" content="Calibrate a bicycle, ride the shortest line through town, and find out whether your race course is long enough.">
  %SCRIPTS%
  %STYLES%
</head>
<body></body>
</html>
