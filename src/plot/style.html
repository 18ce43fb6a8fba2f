<style>
  text { font: 12px sans-serif; fill: #555c66 }
  .title { font-size: 20px; font-weight: bold; fill: #1c2430 }
  .name { font-size: 14px; font-weight: bold; fill: #1c2430 }
  .page { fill: #fff }
  .plot { fill: #f8f9fb }
  .grid { stroke: #1c2430; stroke-opacity: 0.09 }
  .usage, .demand { fill: none; stroke-linejoin: round }
  .usage { stroke: #17406d; stroke-width: 1.6 }
  .demand { stroke: #8794a5; stroke-width: 1 }
  .soft-limit { stroke: #9a6400; stroke-dasharray: 6 4 }
  .hard-limit { stroke: #5b2a96; stroke-width: 1.2 }
</style>
