inherit latin
