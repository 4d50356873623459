{
  "name": "2027-01",
  "released": "2027-01-01",
  "bytes": 3300000000,
  "requires": {
    "glacier/video": {"size": 25, "sha256": "3699854acecf3a358be832570589b6c4315ab7ac58dff88baf1fdbbc325a7be2"},
    "glacier/audio": {"size": 23, "sha256": "37a2148321d3f8aa1882b9eea2c980c0c00fedc2687b7f34f5ff896eb2461dd0"}
  },
  "adds": {
    "paper/video": {"size": 25, "sha256": "08d1e324eebface1903770eb125bbfd64280d5db8e0c10ecfaa2bc002e103999"}
  },
  "removes": [
    "harbor/video",
    "harbor/audio"
  ]
}
