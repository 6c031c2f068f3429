<!doctype html>
<html lang="en">
<head>
  <meta charset="utf-8">
  <meta name="viewport" content="width=device-width, initial-scale=1">
  <title>Rescuing a Knitting Mistake</title>
  <meta name="description" content="Practice fixing a dropped, twisted or reversed stitch without undoing your knitting.">
  <link rel="icon" href="icon.svg">
  %SCRIPTS%
  %STYLES%
</head>
<body></body>
</html>
