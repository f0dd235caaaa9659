<!doctype html>
<html lang="en">
<head>
  <meta charset="utf-8">
  <meta name="viewport" content="width=device-width, initial-scale=1">
  <title>Stripes in Two Glaciers</title>
  <meta name="description" content="Drill ice cores and match their yearly stripes to date a buried sled.">
  %SCRIPTS%
  %STYLES%
</head>
<body></body>
</html>
