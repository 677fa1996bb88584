{"1": {"a": "10", "b": "30", "c": "4.29"}}
