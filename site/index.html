<!doctype html>
<html lang="en">
<head>
  <meta charset="utf-8">
  <meta name="viewport" content="width=device-width, initial-scale=1">
  <title>It Was a Puddle</title>
  <meta name="description" content="Cycle through a blueprint town that has been rebuilt to match a rumor, with the small and disappointing truth in your basket.">
  %SCRIPTS%
  %STYLES%
</head>
<body></body>
</html>
