<!doctype html>
<html lang="en">
<head>
  <meta charset="utf-8">
  <meta name="viewport" content="width=device-width, initial-scale=1">
  <title>The Jar and the Loaf</title>
  <meta name="description" content="Keep three sourdough starters, then slice a loaf to see what kind of culture you raised.">
  <link rel="icon" href="/jar.svg">
  %SCRIPTS%
  %STYLES%
</head>
<body></body>
</html>
