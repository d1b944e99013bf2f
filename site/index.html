<!doctype html>
<html lang="en">
<head>
  <meta charset="utf-8">
  <meta name="viewport" content="width=device-width, initial-scale=1">
  <title>Flamingos Until Sunrise</title>
  <meta name="description" content="Twang twelve icebound flamingos like rulers on a desk. Every note works its bird closer to leaving.">
  <meta name="theme-color" content="#05061a">
  <link rel="icon" href="/icon.svg">
  %SCRIPTS%
  %STYLES%
</head>
<body></body>
</html>
