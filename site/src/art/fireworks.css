svg { position: absolute; inset: 0; z-index: -1; width: 100%; height: 100%; }
.burst { stroke-width: 2; stroke-linecap: round; stroke-dasharray: 1 8 4 8 12 8; animation: burst 2.6s ease-out infinite; }

@keyframes burst {
  0% { scale: 0; }
  45% { opacity: 1; }
  80%, 100% { scale: 1.2; opacity: 0; }
}
