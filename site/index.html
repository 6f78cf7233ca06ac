<!doctype html>
<html lang="en">
<head>
  <meta charset="utf-8">
  <meta name="viewport" content="width=device-width, initial-scale=1">
  <title>Cableway to the Packing Shed</title>
  <meta name="description" content="Lay the cheapest branching cableway through a banana farm, tighten it, and watch the harvest ride in.">
  <link rel="icon" href="/icon.svg">
  %SCRIPTS%
  %STYLES%
</head>
<body></body>
</html>
