<!doctype html>
<html lang="en">
<head>
  <meta charset="utf-8">
  <meta name="viewport" content="width=device-width, initial-scale=1">
  <meta name="description" content="Find cocoa crosses that complement each other without being too closely related.">
  <title>Cocoa Crossing Rule Builder</title>
  <link rel="icon" href="/pod.svg">
  %SCRIPTS%
  %STYLES%
</head>
<body></body>
</html>
