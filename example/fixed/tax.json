{"url": "/tax", "edition": 2, "visits": 90000, "root":
  {"tag": "body", "attrs": {"lang": "en"}, "children": [
    {"tag": "nav", "children": [{"tag": "a", "attrs": {"href": "/"}, "children": ["Home"]}]},
    {"tag": "main", "children": [{"tag": "h1", "children": ["Pay your tax"]}]},
    {"tag": "footer", "children": [{"tag": "img", "attrs": {"src": "crest.png", "alt": "Crest"}}, "Contact us"]}
  ]}
}
