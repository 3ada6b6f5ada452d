<!doctype html>
<html lang="en">
<head>
  <meta charset="utf-8">
  <meta name="viewport" content="width=device-width, initial-scale=1">
  <title>If My Job Is Cut</title>
  <meta name="description" content="Follow seniority rights from an abolished post through each displaced colleague.">
  %SCRIPTS%
  %STYLES%
</head>
<body></body>
</html>
