<!doctype html>
<html lang="en">
<head>
  <meta charset="utf-8">
  <meta name="viewport" content="width=device-width, initial-scale=1">
  <title>The Cheese Has Phases</title>
  <meta name="description" content="A puzzle about chasing a cheese down a night cliff, where the ledges come and go with its light.">
  <link rel="icon" href="/cheese.svg">
  %SCRIPTS%
  %STYLES%
</head>
<body></body>
</html>
