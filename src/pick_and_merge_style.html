<style>
.merge { color: #2b7a3d; }
.pick { color: #3f6c99; }
.partial { fill: #3f6c99; }
</style>
