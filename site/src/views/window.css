.scene { display: block; width: 100%; border-radius: 14px; user-select: none; --darkness: 0; --panes: #b5d3da }

.at-morning { --zenith: #a9d3e4; --horizon: #fdebc8; --sun: translate(140px, 84px) }
.at-midday { --zenith: #86c3e6; --horizon: #dff1f2; --sun: translate(420px, 56px) }
.at-afternoon { --zenith: #9cc0dc; --horizon: #fbdca0; --sun: translate(920px, 70px) }

.at-dusk {
  --zenith: #7c74ac;
  --horizon: #f7a878;
  --sun: translate(950px, 112px);
  --darkness: .3;
  --panes: #ffe08a;
}

.at-night {
  --zenith: #161f44;
  --horizon: #3d4a7c;
  --sun: translate(970px, 200px);
  --darkness: 1;
  --gap-color: #fff;
  --panes: #ffe08a;
}

.darkness { fill: #141c55; opacity: calc(.62 * var(--darkness)); transition: opacity 1.5s }

.spot circle { fill: transparent }
.spot .halo { fill: #fffdf4; opacity: .5 }
