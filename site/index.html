<!doctype html>
<html lang="en">
<head>
  <meta charset="utf-8">
  <meta name="viewport" content="width=device-width, initial-scale=1">
  <meta name="description" content="Stretch, rest, fold and fry roti canai at your own breakfast stall.">
  <meta name="theme-color" content="#24160f">
  <link rel="icon" href="/icon.svg">
  <title>Let the Dough Rest</title>
  %SCRIPTS%
  %STYLES%
</head>
<body></body>
</html>
