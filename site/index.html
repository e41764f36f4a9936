<!doctype html>
<html lang="en">
<head>
  <meta charset="utf-8">
  <meta name="viewport" content="width=device-width, initial-scale=1">
  <title>Playtesters Who Never Tire</title>
  <meta name="description" content="Watch simulated players wander your adventure game, and see who is merely stuck and who can no longer win.">
  %SCRIPTS%
  %STYLES%
</head>
<body></body>
</html>
