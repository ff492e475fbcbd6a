{"type":"plan","call":"van 1","deadline_ms":500,"job":{"start":0,"end":7200,"stops":[{"opens":0,"closes":700,"service":120},{"opens":600,"closes":1500,"service":120},{"opens":0,"closes":1200,"service":120},{"opens":900,"closes":1600,"service":120}],"travel":[[0,700,300,200,400],[700,0,900,800,1000],[300,900,0,200,200],[200,800,200,0,300],[400,1000,200,300,0]]}}
