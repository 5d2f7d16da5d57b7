<!doctype html>
<html lang="en">
<head>
  <meta charset="utf-8">
  <meta name="viewport" content="width=device-width, initial-scale=1">
  <title>Slow Motion in Sync</title>
  <meta name="description" content="Finds the camera speed, shutter time and song playback speed for a slow-motion lip-sync shot with no flicker.">
  %SCRIPTS%
  %STYLES%
</head>
<body></body>
</html>
