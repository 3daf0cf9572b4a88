<!doctype html>
<html lang="en">
<head>
  <meta charset="utf-8">
  <meta name="viewport" content="width=device-width, initial-scale=1">
  <title>Ledges for Seabirds</title>
  <meta name="description" content="Build a sea stack from ledges, cracks and turf, and let a noisy colony sort itself into the shapes you leave.">
  <link rel="icon" href="/icon.svg">
  %SCRIPTS%
  %STYLES%
</head>
<body></body>
</html>
