{"id": "contact", "x": 0, "y": 0, "width": 360, "height": 640, "children": [
  {"id": "header", "x": 0, "y": 0, "width": 360, "height": 56, "children": [
    {"id": "back", "x": 16, "y": 16, "width": 24, "height": 24, "arrow": "left"},
    {"id": "title", "x": 140, "y": 16, "width": 80, "height": 24, "text": "Contact"}
  ]},
  {"id": "name", "x": 0, "y": 56, "width": 360, "height": 56, "padding": {"left": 24, "right": 8}, "children": [
    {"id": "avatar", "x": 24, "y": 8, "width": 40, "height": 40},
    {"id": "label", "x": 72, "y": 16, "width": 50, "height": 24, "text": "Name"}
  ]},
  {"id": "phone", "x": 16, "y": 120, "width": 220, "height": 40, "keep_direction": true, "children": [
    {"id": "code", "x": 0, "y": 8, "width": 50, "height": 24, "text": "+971"},
    {"id": "number", "x": 58, "y": 8, "width": 150, "height": 24, "text": "50 123 4567"}
  ]},
  {"id": "actions", "x": 16, "y": 180, "width": 200, "height": 40, "children": [
    {"id": "save", "x": 0, "y": 0, "width": 80, "height": 40, "text": "Save"},
    {"id": "cancel", "x": 88, "y": 0, "width": 112, "height": 40, "text": "Cancel"}
  ]}
]}
