@import "stet/look";

@palette { color: #e6b450; gray: cool }

html, body { margin: 0; height: 100%; overflow: hidden; }

main { position: fixed; inset: 0; display: flex; flex-direction: column; background: #12141f; }
canvas { display: block; width: 100%; }

.yard { position: relative; flex: 1; min-height: 0; }
#yard { position: absolute; inset: 0; height: 100%; touch-action: none; }
#tapestry { flex: none; height: clamp(84px, 23vh, 250px); }
.no-gpu { position: absolute; inset: 40% 0 auto; text-align: center; }
