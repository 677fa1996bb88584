{
  "assignment": "week3",
  "due": "2099-01-15T23:59:00-05:00",
  "problems": [
    {
      "name": "1",
      "parts": [
        {"name": "a", "marks": 2, "answer": "12"},
        {"name": "b", "marks": 3, "answer": "36",
          "follow_through": {"uses": ["a"], "formula": "3*a", "marks": 2}},
        {"name": "c", "marks": 2, "answer": "36/7", "method": "within 0.01",
          "follow_through": {"uses": ["b"], "formula": "b/7"}}
      ]
    }
  ]
}
