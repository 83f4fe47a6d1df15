{"id": "contact", "x": 0, "y": 0, "width": 360, "height": 640, "children": [
  {"id": "header", "x": 0, "y": 0, "width": 360, "height": 56, "children": [
    {"id": "back", "x": 320, "y": 16, "width": 24, "height": 24, "arrow": "right"},
    {"id": "title", "x": 130, "y": 16, "width": 100, "height": 24, "text": "جهة الاتصال"}
  ]},
  {"id": "name", "x": 0, "y": 56, "width": 360, "height": 56, "padding": {"left": 8, "right": 24}, "children": [
    {"id": "avatar", "x": 296, "y": 8, "width": 40, "height": 40},
    {"id": "label", "x": 244, "y": 16, "width": 44, "height": 24, "text": "الاسم"}
  ]},
  {"id": "phone", "x": 124, "y": 120, "width": 220, "height": 40, "keep_direction": true, "children": [
    {"id": "code", "x": 0, "y": 8, "width": 50, "height": 24, "text": "+971"},
    {"id": "number", "x": 58, "y": 8, "width": 150, "height": 24, "text": "50 123 4567"}
  ]},
  {"id": "actions", "x": 176, "y": 180, "width": 168, "height": 40, "children": [
    {"id": "save", "x": 98, "y": 0, "width": 70, "height": 40, "text": "حفظ"},
    {"id": "cancel", "x": 0, "y": 0, "width": 90, "height": 40, "text": "إلغاء"}
  ]}
]}
