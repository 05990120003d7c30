{
  "components": {
    "parser": {"script": "parser/notice.sh", "inputs": ["parser/LICENSE"]},
    "icons": {"script": "icons/notice.sh", "version": "2.0", "args": ["{version}", "{bundle}"]},
    "crypto": "crypto/notice.sh"
  },
  "bundles": {
    "desktop": ["icons", "parser"],
    "server": ["parser", "crypto"]
  }
}
