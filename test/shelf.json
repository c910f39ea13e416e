{
  "fan": { "set": "fan", "quiet_limit": 40, "quiet_hours": { "from": "22:00", "until": "07:00" } },
  "boards": [
    { "name": "top", "read": "read top", "target": 65, "critical": 80 },
    { "name": "low", "read": "read low", "target": 65, "critical": 80 }
  ],
  "jobs": [
    { "name": "dns", "board": "top", "essential": true,
      "commands": { "is_running": "probe dns", "pause": "pause dns", "resume": "resume dns" } },
    { "name": "fold", "board": "top",
      "commands": { "is_running": "probe fold", "pause": "pause fold", "resume": "resume fold" } },
    { "name": "video", "board": "top", "cost": 3,
      "commands": { "is_running": "probe video", "pause": "pause video", "resume": "resume video" } },
    { "name": "sync", "board": "low", "cost": 2,
      "commands": { "is_running": "probe sync", "pause": "pause sync", "resume": "resume sync" } }
  ],
  "poll_seconds": 10,
  "settle_seconds": 60,
  "turn_seconds": 360
}
