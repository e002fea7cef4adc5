<!doctype html>
<html lang="en">
<head>
  <meta charset="utf-8">
  <meta name="viewport" content="width=device-width, initial-scale=1">
  <title>Parade Drill Rehearsal</title>
  <meta name="description" content="Place drill commands on a track of steps, watch the ranks march them through, and print the calling card.">
  %SCRIPTS%
  %STYLES%
</head>
<body></body>
</html>
