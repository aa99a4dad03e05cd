{
 "study": {"id": "0664a3f762dff8441d2e922d1593cf28", "title": "Spring bento", "open": true, "features": [{"name": "filling", "options": [{"name": "salmon", "ingredients": ["salmon"]}, {"name": "tempura", "ingredients": ["shrimp", "wheat"]}, {"name": "wagyu", "ingredients": ["beef"]}]}, {"name": "portion", "options": [{"name": "small", "ingredients": []}, {"name": "large", "ingredients": []}]}], "prices": [398, 498, 598, 698], "impossible": [{"options": {"filling": "tempura", "portion": "small"}}, {"options": {"filling": "wagyu"}, "price_below": 598}], "ingredients": ["salmon", "shrimp", "wheat", "beef"], "learning_pairs": 12, "test_pairs": 3, "points": 50},
 "results": {"started": 13, "completed": 12, "counted": 10, "tests": {"right": 30, "wrong": 0, "tied": 0, "skipped": 0}, "hit_rate": 1.0},
 "shares": {"respondents": 10, "lunches": [{"options": {"filling": "salmon", "portion": "large"}, "price": 520, "share": 0.6302}, {"options": {"filling": "tempura", "portion": "large"}, "price": 498, "share": 0.31}, {"options": {"filling": "wagyu", "portion": "small"}, "price": 650, "share": 0.0598}], "unserved": 0.0},
 "surveys": [
  {"status": "complete", "exclude": [], "answered": 15, "total": 15, "worths": {"filling": {"salmon": 69.61, "tempura": 26.26, "wagyu": -95.87}, "portion": {"small": 28.76, "large": -28.76}}, "points": 50},
  {"status": "complete", "exclude": [], "answered": 15, "total": 15, "worths": {"filling": {"salmon": 23.88, "tempura": 106.01, "wagyu": -129.89}, "portion": {"small": 33.13, "large": -33.13}}, "points": 50},
  {"status": "complete", "exclude": ["shrimp"], "answered": 15, "total": 15, "worths": {"filling": {"salmon": -87.05, "wagyu": 87.05}, "portion": {"small": -62.92, "large": 62.92}}, "points": 50},
  {"status": "complete", "exclude": [], "answered": 15, "total": 15, "worths": {"filling": {"salmon": -10.62, "tempura": -67.41, "wagyu": 78.03}, "portion": {"small": -24.83, "large": 24.83}}, "points": 50},
  {"status": "complete", "exclude": [], "answered": 15, "total": 15, "worths": {"filling": {"salmon": 57.5, "tempura": 7.86, "wagyu": -65.36}, "portion": {"small": -53.41, "large": 53.41}}, "points": 50},
  {"status": "complete", "exclude": ["shrimp"], "answered": 15, "total": 15, "worths": {"filling": {"salmon": 103.74, "wagyu": -103.74}, "portion": {"small": -1.08, "large": 1.08}}, "points": 50},
  {"status": "complete", "exclude": [], "answered": 15, "total": 15, "worths": {"filling": {"salmon": -9.11, "tempura": -168.61, "wagyu": 177.72}, "portion": {"small": -100.02, "large": 100.02}}, "points": 50},
  {"status": "complete", "exclude": [], "answered": 15, "total": 15, "worths": {"filling": {"salmon": -48.69, "tempura": -5.66, "wagyu": 54.35}, "portion": {"small": 24.94, "large": -24.94}}, "points": 50},
  {"status": "complete", "exclude": [], "answered": 15, "total": 15, "worths": {"filling": {"salmon": 21.35, "tempura": -71.26, "wagyu": 49.9}, "portion": {"small": 47.94, "large": -47.94}}, "points": 50},
  {"status": "complete", "exclude": [], "answered": 15, "total": 15, "worths": {"filling": {"salmon": -22.64, "tempura": -96.65, "wagyu": 119.29}, "portion": {"small": -38.88, "large": 38.88}}, "points": 50},
  {"status": "complete", "exclude": [], "answered": 15, "total": 15, "worths": {"filling": {"salmon": -139.68, "tempura": 153.49, "wagyu": -13.81}, "portion": {"small": -178.47, "large": 178.47}}, "points": 50},
  {"status": "complete", "exclude": [], "answered": 15, "total": 15, "worths": {"filling": {"salmon": 76.55, "tempura": -20.14, "wagyu": -56.41}, "portion": {"small": -67.18, "large": 67.18}}, "points": 50},
  {"status": "asking", "exclude": [], "answered": 5, "total": 15, "pair": {"number": 6, "a": {"options": {"filling": "salmon", "portion": "large"}, "price": 698, "ingredients": ["salmon"]}, "b": {"options": {"filling": "wagyu", "portion": "small"}, "price": 598, "ingredients": ["beef"]}}}
 ],
 "points": [
  {"total": 50, "awards": [{"study": "0664a3f762dff8441d2e922d1593cf28", "points": 50, "earned_at": "2027-01-09T14:34:13.210Z"}]},
  {"total": 50, "awards": [{"study": "0664a3f762dff8441d2e922d1593cf28", "points": 50, "earned_at": "2027-01-09T14:34:13.248Z"}]},
  {"total": 50, "awards": [{"study": "0664a3f762dff8441d2e922d1593cf28", "points": 50, "earned_at": "2027-01-09T14:34:13.290Z"}]},
  {"total": 50, "awards": [{"study": "0664a3f762dff8441d2e922d1593cf28", "points": 50, "earned_at": "2027-01-09T14:34:13.328Z"}]},
  {"total": 50, "awards": [{"study": "0664a3f762dff8441d2e922d1593cf28", "points": 50, "earned_at": "2027-01-09T14:34:13.367Z"}]},
  {"total": 50, "awards": [{"study": "0664a3f762dff8441d2e922d1593cf28", "points": 50, "earned_at": "2027-01-09T14:34:13.408Z"}]},
  {"total": 50, "awards": [{"study": "0664a3f762dff8441d2e922d1593cf28", "points": 50, "earned_at": "2027-01-09T14:34:13.448Z"}]},
  {"total": 50, "awards": [{"study": "0664a3f762dff8441d2e922d1593cf28", "points": 50, "earned_at": "2027-01-09T14:34:13.490Z"}]},
  {"total": 50, "awards": [{"study": "0664a3f762dff8441d2e922d1593cf28", "points": 50, "earned_at": "2027-01-09T14:34:13.532Z"}]},
  {"total": 50, "awards": [{"study": "0664a3f762dff8441d2e922d1593cf28", "points": 50, "earned_at": "2027-01-09T14:34:13.579Z"}]},
  {"total": 50, "awards": [{"study": "0664a3f762dff8441d2e922d1593cf28", "points": 50, "earned_at": "2027-01-09T14:34:13.623Z"}]},
  {"total": 50, "awards": [{"study": "0664a3f762dff8441d2e922d1593cf28", "points": 50, "earned_at": "2027-01-09T14:34:13.666Z"}]},
  {"total": 0, "awards": []}
 ],
 "finished": {"status": "complete", "exclude": [], "answered": 15, "total": 15, "worths": {"filling": {"salmon": 221.91, "tempura": -234.3, "wagyu": 12.39}, "portion": {"small": 57.61, "large": -57.61}}, "points": 50}
}
