{
  "direction": "left_to_right",
  "panels": [
    {
      "outline": [[0, 0], [540, 0], [490, 400], [0, 400]],
      "speeches": [
        {"id": "ada-1", "turn": 1, "width": 160, "height": 36, "speaker": [130, 300], "text": "THE LAMP WENT\nOUT AT MIDNIGHT."},
        {"id": "ben-2", "turn": 2, "width": 70, "height": 36, "speaker": [380, 320], "text": "ALL BY\nITSELF?"},
        {"id": "ada-3", "turn": 3, "width": 100, "height": 18, "speaker": [130, 300], "text": "NOT QUITE."}
      ]
    },
    {
      "outline": [[560, 0], [1000, 0], [1000, 400], [510, 400]],
      "speeches": [
        {"id": "ben-4", "turn": 4, "width": 130, "height": 36, "speaker": [890, 320], "text": "THEN WHO WAS\nIN THE TOWER?"},
        {"id": "ada-5", "turn": 5, "width": 110, "height": 36, "speaker": [630, 340], "text": "I HOPED\nYOU'D KNOW."}
      ]
    },
    {
      "outline": [[0, 420], [1000, 420], [1000, 780], [0, 780]],
      "speeches": [
        {"id": "keeper-6", "turn": 6, "width": 100, "height": 36, "speaker": [-60, 520], "text": "THAT WOULD\nBE ME."},
        {"id": "ben-7", "turn": 7, "width": 70, "height": 18, "speaker": [560, 690], "text": "KEEPER!"},
        {"id": "ada-8", "turn": 8, "width": 160, "height": 54, "speaker": [330, 700], "text": "WE THOUGHT YOU'D\nSAILED FOR THE\nMAINLAND!"},
        {"id": "cat-9", "turn": 9, "width": 60, "height": 18, "speaker": [880, 730], "text": "MRROW."},
        {"id": "ben-10", "turn": 10, "width": 130, "height": 36, "speaker": [560, 690], "text": "EVEN THE CAT\nIS SURPRISED."}
      ]
    }
  ],
  "faces": [
    {"outline": [[105, 215], [155, 215], [178, 245], [172, 295], [148, 328], [112, 328], [88, 295], [82, 245]]},
    {"outline": [[357, 239], [403, 239], [424, 267], [419, 313], [396, 343], [364, 343], [341, 313], [336, 267]]},
    {"outline": [[865, 235], [915, 235], [938, 265], [932, 315], [908, 348], [872, 348], [848, 315], [842, 265]]},
    {"outline": [[609, 269], [651, 269], [670, 294], [666, 336], [645, 363], [615, 363], [594, 336], [590, 294]]},
    {"outline": [[306, 617], [354, 617], [376, 646], [371, 694], [347, 725], [313, 725], [289, 694], [284, 646]]},
    {"outline": [[536, 607], [584, 607], [606, 636], [601, 684], [577, 715], [543, 715], [519, 684], [514, 636]]},
    {"outline": [[845, 670], [868, 692], [892, 692], [915, 670], [918, 725], [880, 750], [842, 725]]}
  ]
}
