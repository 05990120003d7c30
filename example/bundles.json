{
  "components": {
    "parser": "parser/notice.sh",
    "icons": "icons/notice.sh",
    "crypto": "crypto/notice.sh"
  },
  "bundles": {
    "desktop": ["icons", "parser"],
    "server": ["parser", "crypto"]
  }
}
