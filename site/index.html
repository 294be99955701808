<!doctype html>
<html lang="en">
<head>
  <meta charset="utf-8">
  <meta name="viewport" content="width=device-width, initial-scale=1">
  <title>Trail Atlas Page Planner</title>
  <meta name="description" content="Lay a guidebook’s two-page spreads along a trail, so that nothing is lost in the binding.">
  <link rel="icon" href="/icon.svg">
  %SCRIPTS%
  %STYLES%
</head>
<body></body>
</html>
