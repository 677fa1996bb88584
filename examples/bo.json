{"1": {"a": "9^9^9", "b": "36", "c": "5"}}
