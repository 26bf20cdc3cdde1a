<!doctype html>
<html lang="en">
<head>
  <meta charset="utf-8">
  <meta name="viewport" content="width=device-width, initial-scale=1">
  <title>Eight Unlabeled Thrusters</title>
  <meta name="description" content="The labels have floated off your capsule’s switches. Work out the wiring, and let the autopilot dock by your diagram.">
  %SCRIPTS%
  %STYLES%
</head>
<body></body>
</html>
