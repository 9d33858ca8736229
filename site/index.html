<!doctype html>
<html lang="en">
<head>
  <meta charset="utf-8">
  <meta name="viewport" content="width=device-width, initial-scale=1">
  <title>Curves from Whole Stitches</title>
  <meta name="description" content="Drag a sleeve’s outline and see it become whole stitches and rows, then change the yarn and watch the seams stop matching.">
  %SCRIPTS%
  %STYLES%
</head>
<body></body>
</html>
