Leave by the east or west stairs, and meet in the north plaza.
