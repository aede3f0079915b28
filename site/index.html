<!doctype html>
<html lang="en">
<head>
  <meta charset="utf-8">
  <meta name="viewport" content="width=device-width, initial-scale=1">
  <title>Moorings for a Drifting City</title>
  <meta name="description" content="Anchor floating districts so that the tides bring everyone past work, school and home again.">
  <link rel="icon" href="/anchor.svg">
  %SCRIPTS%
  %STYLES%
</head>
<body></body>
</html>
