<style>
.merge { color: #2b7a3d; }
</style>
