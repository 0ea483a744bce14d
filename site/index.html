<!doctype html>
<html lang="en">
<head>
  <meta charset="utf-8">
  <meta name="viewport" content="width=device-width, initial-scale=1">
  <title>Sturgeon Water Loop</title>
  <meta name="description" content="Design a recirculating sturgeon farm, and follow its oxygen, waste and water level round the loop.">
  <link rel="icon" href="/icon.svg">
  %SCRIPTS%
  %STYLES%
</head>
<body></body>
</html>
