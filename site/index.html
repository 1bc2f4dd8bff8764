<!doctype html>
<html lang="en">
<head>
  <meta charset="utf-8">
  <meta name="viewport" content="width=device-width, initial-scale=1">
  <meta name="description" content="Whirl two long jump ropes into arches, loops and tangles while a cautious jumper waits for an opening.">
  <meta name="theme-color" content="#1d1733">
  <link rel="icon" href="/icon.svg">
  <title>Turning the Long Ropes</title>
  %SCRIPTS%
  %STYLES%
</head>
<body></body>
</html>
