{"url": "/permits", "edition": 1, "visits": 1200, "root":
  {"tag": "body", "attrs": {"lang": "en"}, "children": [
    {"tag": "nav", "children": [{"tag": "a", "attrs": {"href": "/"}, "children": ["Home"]}]},
    {"tag": "main", "children": [{"tag": "h1", "children": ["Apply for a permit"]}]},
    {"tag": "footer", "children": [{"tag": "img", "attrs": {"src": "crest.png"}}, "Contact us"]}
  ]}
}
