name,cancelled,family files
Netflix,,
Planet Fitness,2026-10-31,
Dropbox,,yes
