<style>
.building { fill: #8b93a1; stroke: #3d4450; stroke-width: 0.8 }
</style>
