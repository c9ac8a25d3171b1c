<style>
.new-support { fill: #8a1fb8; stroke: #fff; stroke-width: 1.5 }
.keep-out { fill: url(#hatching); fill-rule: evenodd; stroke: #57606a; stroke-width: 1.5 }
</style>
<pattern id="hatching" width="8" height="8" patternUnits="userSpaceOnUse" patternTransform="rotate(45)">
<path d="M4,0V8" stroke="#57606a" stroke-opacity="0.6"/>
</pattern>
