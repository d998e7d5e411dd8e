<!doctype html>
<html lang="en">
<head>
  <meta charset="utf-8">
  <meta name="viewport" content="width=device-width, initial-scale=1">
  <title>From Gross to Take-Home</title>
  <meta name="description" content="A pay calculator that runs forward or backward through an invented tax system, and shows where a raise leaves less in hand.">
  %SCRIPTS%
  %STYLES%
</head>
<body></body>
</html>
