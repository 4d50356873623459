{
  "name": "2026-11",
  "released": "2026-11-01",
  "bytes": 5200000000,
  "adds": {
    "harbor/video": {"size": 27, "sha256": "ef6a45fa7b6fd68b7c011e6d11b1b8bc6d1b7c9546203013012c58a0cf464dff"},
    "harbor/audio": {"size": 25, "sha256": "f5391c5cac8c26c3ade3b0b7d6a52182acf2adee352bdba26277a8295a1840ee"},
    "jazz/album": {"size": 26, "sha256": "c1d350e921b450e0b6efec285bdf0b87734b9dd7316fe58e70ab0359f80b0de0"}
  },
  "titles": {
    "Harbor Lights": {
      "harbor/video": {"size": 27, "sha256": "ef6a45fa7b6fd68b7c011e6d11b1b8bc6d1b7c9546203013012c58a0cf464dff"},
      "harbor/audio": {"size": 25, "sha256": "f5391c5cac8c26c3ade3b0b7d6a52182acf2adee352bdba26277a8295a1840ee"}
    }
  }
}
