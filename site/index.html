<!doctype html>
<html lang="en">
<head>
  <meta charset="utf-8">
  <meta name="viewport" content="width=device-width, initial-scale=1">
  <meta name="description" content="A logic puzzle. Sort a handful of buttons into a tray, where each number counts the features that two neighbors share.">
  <title>Buttons From the Biscuit Tin</title>
  <link rel="icon" href="/icon.svg">
  %SCRIPTS%
  %STYLES%
</head>
<body></body>
</html>
