{
 "first_study": "0664a78f43c8205d3ee5132afa20ba9d",
 "study": {"id": "0664a78f44d5a8a6c5c25e00e1fa4f6a", "title": "Fillings", "open": true, "features": [{"name": "filling", "options": [{"name": "namul", "ingredients": ["ごま油"]}, {"name": "karaage", "ingredients": ["ごま 油"]}, {"name": "plain", "ingredients": []}, {"name": "salmon", "ingredients": ["salmon"]}]}], "prices": [500], "impossible": [], "ingredients": ["ごま油", "ごま 油", "salmon"], "learning_pairs": 12, "test_pairs": 3, "points": 50, "ask_to_buy": false},
 "bo": {"status": "asking", "exclude": [], "answered": 2, "total": 15, "pair": {"number": 3, "a": {"options": {"filling": "namul"}, "price": 500, "ingredients": ["ごま油"]}, "b": {"options": {"filling": "plain"}, "price": 500, "ingredients": []}}},
 "member9": {"status": "complete", "exclude": ["ごま油"], "answered": 15, "total": 15, "worths": {"filling": {"karaage": -117.99, "plain": 0.62, "salmon": 117.37}}, "points": 50}
}
