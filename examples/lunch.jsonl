{"type":"plan","call":"van 2","deadline_ms":500,"job":{"start":39600,"stops":[{"opens":39600,"closes":42000,"service":600},{"opens":45000,"closes":52200,"service":600},{"opens":48600,"closes":50400,"service":600}],"travel":[[0,1500,1800,1200],[1500,0,900,2100],[1800,900,0,2400],[1200,2100,2400,0]],"breaks":[{"opens":41400,"closes":48600,"seconds":2700}]}}
