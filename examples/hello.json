{
  "panels": [
    {
      "outline": [[0, 0], [200, 0], [200, 300], [0, 300]],
      "speeches": [
        {"id": "a", "turn": 1, "width": 92, "height": 42, "speaker": [100, 240], "text": "WHO'S\nTHERE?"}
      ]
    }
  ],
  "faces": [{"outline": [[60, 170], [140, 170], [140, 260], [60, 260]]}]
}
