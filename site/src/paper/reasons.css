.reasons { margin: 0; padding-left: 1.3em; font-size: 0.9rem; line-height: 1.35 }
.reasons li { margin: 0 0 4px }
.reasons strong { display: block }
