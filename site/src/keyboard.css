.keyboard {
  display: flex;
  flex-wrap: wrap;
  row-gap: 8px;
  border-top: 5px solid #7d1f1c;
  border-radius: 2px;
}

.half {
  position: relative;
  flex-basis: 0;
  height: clamp(84px, 16vh, 150px);
  touch-action: none;
  user-select: none;
  -webkit-user-select: none;
}

.key {
  position: absolute;
  top: 0;
  height: 100%;
  min-height: 0;
  display: flex;
  flex-direction: column;
  align-items: center;
  justify-content: flex-end;
  gap: 0;
  padding: 0 0 6px;
  border: 1.5px solid #24130c;
  border-top: 0;
  border-radius: 0 0 8px 8px;
  background: linear-gradient(#b9955a, #f0dcab 22%, #fbf0d2);
  box-shadow: inset 0 -5px 0 #c9a565;
  color: #3a2412;
  line-height: 1.2;
  cursor: pointer;
  transition: none;
}

.key.sharp {
  z-index: 1;
  height: 60%;
  padding-bottom: 10px;
  border-radius: 0 0 5px 5px;
  background: linear-gradient(#120b09, #3a2a22);
  box-shadow: inset 0 -6px 0 #1a100c, 0 3px 5px #0008;
  color: #e6cf9f;
}

.key[data-verdict] {
  padding-bottom: 3px;
  background: linear-gradient(#0006, transparent 45%), var(--verdict);
  box-shadow: inset 0 -2px 0 #0004;
  color: #20120a;
}

.cap { font-weight: 700; font-size: 0.9rem; }
.key small { padding-bottom: 3px; font-size: 0.68rem; color: #5d4324; }

@media (pointer: coarse) {
  .cap { display: none; }
}

@media (max-width: 640px) {
  .keyboard { flex-direction: column-reverse; }
  .half { flex-basis: auto; }
}
