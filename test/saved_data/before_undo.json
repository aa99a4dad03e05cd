{
 "study": "0664a5a17c3c1850354021461d970e2c",
 "surveys": {
  "ann": {"status": "asking", "exclude": [], "answered": 3, "total": 15, "pair": {"number": 4, "a": {"options": {"filling": "tempura", "portion": "large"}, "price": 698, "ingredients": ["shrimp", "wheat"]}, "b": {"options": {"filling": "wagyu", "portion": "large"}, "price": 598, "ingredients": ["beef"]}}},
  "bo": {"status": "asking", "exclude": [], "answered": 13, "total": 15, "pair": {"number": 14, "a": {"options": {"filling": "salmon", "portion": "large"}, "price": 598, "ingredients": ["salmon"]}, "b": {"options": {"filling": "wagyu", "portion": "large"}, "price": 598, "ingredients": ["beef"]}}}
 }
}
