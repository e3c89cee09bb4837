<!doctype html>
<html lang="en">
<head>
  <meta charset="utf-8">
  <meta name="viewport" content="width=device-width, initial-scale=1">
  <title>The Wrong Way Moon</title>
  <meta name="description" content="A clockwork puzzle. Steer a moon against the traffic, and knock the others into a grand eclipse.">
  <meta name="theme-color" content="#070a18">
  <link rel="icon" href="/icon.svg">
  %SCRIPTS%
  %STYLES%
</head>
<body></body>
</html>
