<!doctype html>
<html lang="en">
<head>
  <meta charset="utf-8">
  <meta name="viewport" content="width=device-width, initial-scale=1">
  <title>The Quota That Runs Out</title>
  <meta name="description" content="Find which allowance will stop a fishing cooperative first, and what that leaves uncaught.">
  %SCRIPTS%
  %STYLES%
</head>
<body></body>
</html>
