<svg xmlns="http://www.w3.org/2000/svg" viewBox="0 0 180 180">
  <path stroke="#9cc7ff" stroke-opacity=".3" stroke-linecap="round" d="M3 60v14M10 26v21M17 101v17M24 39v11M31 17v10M38 102v18M45 74v22M52 15v13M59 133v18M66 92v14M73 44v23M80 27v14M87 54v10M94 66v22M101 69v13M108 42v14M115 74v20M122 95v11M129 155v15M136 99v18M143 63v12M150 63v17M157 71v11M164 140v23M171 76v10M178 74v19"/>
</svg>
