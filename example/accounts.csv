name,via,price,every,cancelled,family files,saved
Netflix,,,,,,
iCloud,Apple,2.99,month,,yes,
Calm,Apple,14.99,month,,,
Apple ID,,,,,,
Planet Fitness,,,,2026-09-17,,
Norton,,,year,,,
Dropbox,,,,,yes,2026-12-12
