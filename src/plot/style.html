<style>
  text { font: 12px sans-serif; fill: #555c66 }
  line, polyline, path { pointer-events: none }
  .title { font-size: 20px; font-weight: bold; fill: #1c2430 }
  .name { font-size: 14px; font-weight: bold; fill: #1c2430 }
  .page { fill: #fff }
  .plot { fill: #f8f9fb }
  .grid { stroke: #1c2430; stroke-opacity: 0.09 }
  .usage, .demand { fill: none; stroke-linejoin: round }
  .usage { stroke: #17406d; stroke-width: 1.6 }
  .demand { stroke: #1c2430; stroke-opacity: 0.5; stroke-width: 1 }
  .soft_limit { stroke: #9a6400; stroke-dasharray: 6 4 }
  .hard_limit { stroke: #5b2a96; stroke-width: 1.2 }
  .grace { fill: #fdeab0 }
  .run_out { fill: #fbcfae }
  .recovery { fill: #c3e9cd }
  .refused_for_grace { fill: #f2837c }
  .refused_at_hard_limit { fill: #b794e0 }
  .reset { fill: #1b7f3f }
</style>
