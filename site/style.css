@import "stet/look";

@palette { color: #e0357f }

#stage { position: fixed; inset: 0; width: 100%; height: 100%; }
.panel { position: relative; }
