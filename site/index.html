<!doctype html>
<html lang="en">
<head>
  <meta charset="utf-8">
  <meta name="viewport" content="width=device-width, initial-scale=1">
  <title>Burrs From the Hedge</title>
  <meta name="description" content="Throw hooked burrs at a woolly sleeve, clump them together and peel them off one straining fiber at a time.">
  %SCRIPTS%
  %STYLES%
</head>
<body></body>
</html>
